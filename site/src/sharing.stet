// Sending a card as a link, and showing one that has been sent.
import browser
import icons { Icon }
import widgets/toasts
import ./card { Card }
import ./checklist { Checklist }
import ./collection { Collection }
import ./download { SaveButton }
import ./link { Sent }

pub view ShareButton(card: Sent) {
  // The link stays on show, in case the browser won't copy it, until the card is changed.
  var shared: (Sent, Text)? = none

  fn share() {
    address = "{window.location.origin}{window.location.pathname}?card={link.write(card)}"
    @shared = (card, address)
    if await Clipboard.write(address) { toasts.show("Copied a link to your card.", kind: :success) }
  }

  <button disabled={card.settings.is_empty()} on.click={await share()}>
    <Icon name={icons.link}/>"Copy a link to send"
  </button>
  if @shared is some((sent, address)) and sent == card {
    <label>"Link to this card" <input readonly value={address}/></label>
  }
}

// A card from someone else. It leaves this browser's own card alone.
pub view Received(text: Str) {
  live sent = link.parse(text)
  live knots = Collection(@sent?.settings else []).knots

  <section class="received" aria-label="A card for you">
    if @sent is some(card) {
      <Card knots={@knots} design={card.design}/>
      <div class="stack" class.listing={not @knots.is_empty()}>
        <h2>"A card for you"</h2>
        <p>
          "Each bauble holds one closed loop of lights, tied by three waves. Its number is the knot's determinant, "
          "which no bending can change. Your browser has just worked each one out for itself."
        </p>
        if @knots.size < card.settings.size {
          <p class="alert warning">
            "{(card.settings.size - @knots.size).with_noun("string was", "strings were")} left off, for being too close to touching or not provably different."
          </p>
        }
        <div class="row"><MakeYourOwn/><SaveButton/></div>
        if not @knots.is_empty() { <Checklist knots={@knots} bulbs={card.design.bulbs}/> }
      </div>
    } else {
      <div class="stack">
        <h2>"This card can't be opened"</h2>
        <p>"Its link may have been cut short. Ask the sender to copy it again."</p>
        <div class="row"><MakeYourOwn/></div>
      </div>
    }
  </section>
}

view MakeYourOwn() {
  <a class="button primary" href="/">"Make your own"</a>
}
