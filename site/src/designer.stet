// The card that's being made, and the controls for its words and its style.
import ./card { Card, SaveButton }
import ./collector { Collector }
import ./design { Arrangement, Bulbs, Line, Paper, longest_line }
import ./keeping
import ./link { Sent }
import ./sharing { ShareButton }
import ./styling

fn set_greeting(text: Str) {
  line = Line.of(text) else return
  styling.change(it => it.greeting = copy line)
}

fn set_signature(text: Str) {
  line = Line.of(text) else return
  styling.change(it => it.signature = copy line)
}

pub view CardMaker() {
  <section class="card-maker" id="card" aria-label="Your card">
    <Collector/>
    <Card knots={keeping.kept.knots} design={styling.chosen}/>
    <div class="stack">
      <h2>"Your card"</h2>
      <Words/>
      <Style/>
      <div class="row">
        <SaveButton/>
        <ShareButton card={Sent { settings: keeping.kept.settings(), design: styling.chosen }}/>
      </div>
    </div>
  </section>
}

view Words() {
  <div class="words">
    <label>
      "Greeting"
      <input
        maxlength={longest_line}
        value="{styling.chosen.greeting}"
        on.input={set_greeting(value)}
      />
    </label>
    <label>
      "Signature"
      <input
        maxlength={longest_line}
        placeholder="With love from…"
        value="{styling.chosen.signature}"
        on.input={set_signature(value)}
      />
    </label>
  </div>
}

view Style() {
  <div class="choices">
    <Choices label="Arrangement">
      for option in Arrangement.all {
        <button
          aria-pressed={styling.chosen.arrangement == option}
          on.click={styling.change(it => it.arrangement = option)}
        >
          {option.label}
        </button>
      }
    </Choices>
    <Choices label="Paper">
      for option in Paper.all {
        <button
          aria-pressed={styling.chosen.paper == option}
          on.click={styling.change(it => it.paper = option)}
        >
          {option.label}
        </button>
      }
    </Choices>
    <Choices label="Bulbs">
      for option in Bulbs.all {
        <button
          aria-pressed={styling.chosen.bulbs == option}
          on.click={styling.change(it => it.bulbs = option)}
        >
          {option.label}
        </button>
      }
    </Choices>
  </div>
}

view Choices(label: Str, children: view()) {
  <span aria-hidden="true">{label}</span>
  <div class="segmented" role="group" aria-label={label}>children()</div>
}
