// What the page reads from the knot on the dials.
import icons { Icon }
import ./knot { Verdict }
import ./waves { Touch }
import ./workshop

pub view Readout() {
  <div class="readout">
    <dl>
      <div class="determinant">
        <dt>"Determinant"</dt>
        <dd id="determinant">{workshop.current?.determinant.with_commas() else "–"}</dd>
      </div>
      <div>
        <dt>"Crossings"</dt>
        <dd id="crossings">
          if workshop.crossing_list is some(found) { "{found.size}" } else { "–" }
        </dd>
      </div>
      <div class.too-close={workshop.is_too_close}>
        <dt>"Closest gap"</dt>
        <dd id="gap">{gap_text()}</dd>
      </div>
    </dl>
    <div role="status" id="verdict">
      if workshop.setting.touch() is some(touch) {
        <News kind="touch" icon={icons.zap} title="The string touches itself.">
          {explain(touch)}
        </News>
      } else {
        <Comparison verdict={workshop.watch.verdict}/>
      }
    </div>
  </div>
}

fn gap_text() -> Text {
  if workshop.current is none { return "None" }

  // The gap is rounded down, so 0 would read as a touch when it isn't one.
  if workshop.pass.millimeters == 0 { "< 2 mm" } else { "{workshop.pass.millimeters} mm" }
}

view Comparison(verdict: Verdict?) {
  match verdict {
    none => <News kind="quiet" icon={icons.info} title="Turn a dial past a mark.">
      "The determinant stays the same however the string is bent. If it changes, so has the knot."
    </News>
    some(:different(from, to)) => <News
      kind="changed"
      icon={icons.sparkles}
      title="The knot has changed!"
    >
      "Its determinant went from {from.with_commas()} to {to.with_commas()}, and no bending can do that."
    </News>
    some(:undecided(shared)) => <News
      kind="quiet"
      icon={icons.circle_question_mark}
      title="The determinant is still {shared.with_commas()}."
    >
      if shared == 1 {
        "A plain loop's is 1 too, but so are some true knots'. Equal values prove nothing."
      } else {
        "That doesn't prove that it's the same knot, since different knots can share one."
      }
    </News>
  }
}

view News(kind: Literal, icon: icons.Drawing, title: Str, children: view()) {
  <div class="news {kind}">
    <Icon name={icon}/>
    <p><strong>{title}</strong> <span>children()</span></p>
  </div>
}

fn explain(touch: Touch) -> Text {
  match touch {
    :shared_factor(first, second, factor) => "The {first.name} and {second.name} frequencies are both multiples of {factor}, so this is no knot. Change one of them."
    :in_step(first, second) => "The {first.name} and {second.name} waves turn back at the same instant, so this is no knot. Nudge either dial."
  }
}
