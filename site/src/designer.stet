// The card that's being made, and the controls for its words and its style.
import ./belongings
import ./card { Card }
import ./collector { Collector }
import ./design { Arrangement, Bulbs, Line, Paper, longest_line }
import ./download { SaveButton }
import ./link { Sent }
import ./sharing { ShareButton }

fn set_greeting(text: Str) {
  line = Line.of(text) else return
  belongings.change_design(it => it.greeting = copy line)
}

fn set_signature(text: Str) {
  line = Line.of(text) else return
  belongings.change_design(it => it.signature = copy line)
}

pub view CardMaker() {
  <section class="card-maker" id="card" aria-label="Your card">
    <Collector/>
    <Card knots={belongings.card.knots} design={belongings.design}/>
    <div class="stack">
      <h2>"Your card"</h2>
      <Words/>
      <Style/>
      <div class="row">
        <SaveButton/>
        <ShareButton
          card={Sent { settings: belongings.card.settings(), design: belongings.design }}
        />
      </div>
    </div>
  </section>
}

view Words() {
  <div class="words">
    <label>
      "Greeting"
      <input
        maxlength={longest_line}
        value="{belongings.design.greeting}"
        on.input={set_greeting(value)}
      />
    </label>
    <label>
      "Signature"
      <input
        maxlength={longest_line}
        placeholder="With love from…"
        value="{belongings.design.signature}"
        on.input={set_signature(value)}
      />
    </label>
  </div>
}

view Style() {
  <div class="choices">
    <Choices label="Arrangement">
      for option in Arrangement.all {
        <button
          aria-pressed={belongings.design.arrangement == option}
          on.click={belongings.change_design(it => it.arrangement = option)}
        >
          {option.label}
        </button>
      }
    </Choices>
    <Choices label="Paper">
      for option in Paper.all {
        <button
          aria-pressed={belongings.design.paper == option}
          on.click={belongings.change_design(it => it.paper = option)}
        >
          {option.label}
        </button>
      }
    </Choices>
    <Choices label="Bulbs">
      for option in Bulbs.all {
        <button
          aria-pressed={belongings.design.bulbs == option}
          on.click={belongings.change_design(it => it.bulbs = option)}
        >
          {option.label}
        </button>
      }
    </Choices>
  </div>
}

view Choices(label: Str, children: view()) {
  <span aria-hidden="true">{label}</span>
  <div class="segmented" role="group" aria-label={label}>children()</div>
}
