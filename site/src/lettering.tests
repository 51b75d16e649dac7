// Reads back the words that the page paints, which can't be read from a canvas's pixels.
import browser
import test_tabs { wait }
import ./paint/pen { Lettering, Spot }

// Paints nothing. The test reads its calls.
pub data NoInk {}

pub NoInk is Lettering {
  fn write(self, _pen: CanvasRenderingContext2D, _text: Str, _spot: Spot) {}
}

pub data Writing { text: Text, spot: Spot }

// What's painted as a result of these steps, in order. A picture that's painted twice counts once.
pub fn written_after(steps: fn()) -> List<Writing> {
  wait(50ms)
  earlier = Lettering.write.calls.size
  steps()
  wait(50ms)
  var written = List<Writing>()
  for call in Lettering.write.calls[earlier..] {
    writing = Writing { text: call.args.text, spot: call.args.spot }
    if not writing.text.is_empty() and not written.has(writing) { written.push(writing) }
  }

  written
}
