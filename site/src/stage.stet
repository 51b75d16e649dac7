// The large picture of the ornament, which can be turned by hand or laid flat.
import browser
import ./animation
import ./diagram
import ./paint/stage as picture
import ./sides { Side }
import ./steering
import ./turning
import ./workshop

pub view Stage() {
  <div class="stage">
    <canvas
      id="stage"
      width={picture.size}
      height={picture.size}
      tabindex="0"
      role="img"
      aria-label="The string of lights"
      on.pointerdown={steering.press(event)}
      on.pointermove={steering.drag(event)}
      on.pointerup={steering.lift(event)}
      on.pointercancel={steering.cancel(event)}
      on.keydown={steering.press_key(event)}
      on.mount={await animation.run(element)}
    ></canvas>
    <div class="views">
      <div class="segmented" role="group" aria-label="View">
        <button aria-pressed={workshop.side is none} on.click={turning.show_lights()}>
          "Lights"
        </button>
        for side in Side.all {
          <button aria-pressed={workshop.side == side} on.click={workshop.read_from(side)}>
            {side.label}
          </button>
        }
      </div>
      <p class="hint" id="caption">{caption()}</p>
    </div>
  </div>
}

// Each side's determinant is computed from its own crossings, so that they can be seen to agree.
fn caption() -> Text {
  if workshop.side is none {
    return "Drag to turn it, or pick a side to see its crossings."
  }

  found = workshop.crossing_list else return "The string touches itself inside the red ring."
  "These {found.size} crossings give the determinant {diagram.determinant(found).with_commas()}."
}
