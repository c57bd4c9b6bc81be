// What the clerk offers in answer to a letter.
import browser
import ../answers
import ../clerk { Offer }
import ../law/border
import ../law/treaty { article }
import ../notices { listed }
import ../people/family { FamilyId }
import ../session
import ./pieces { Star }

pub view Offers(writer: FamilyId, surname: Str) {
  live offers = answers.offers_to(writer)

  <section
    id="offers-{writer}"
    class="offers"
    aria-label="The clerk’s offers for the {surname} family"
  >
    <p role="status">
      if @offers is none { <span class="spinner" aria-hidden="true"></span> }
      {summary(@offers?.size, surname)}
    </p>
    if @offers is some(offers) {
      for offer in offers key offer.position {
        <Slip offer={offer} writer={writer} surname={surname}/>
      }
    }
  </section>
}

// Opens or closes the offers under a letter, which may be at the very foot of the desk.
pub fn toggle(writer: FamilyId, event: PointerEvent) {
  if event.click_count > 1 { return }
  answers.toggle(writer)
  Window.scroll_into_view("offers-{writer}")
}

fn summary(count: Int?, surname: Str) -> Text {
  match count {
    none => "The clerk is searching…"
    some(0) =>
      "The clerk has no offer. No amendment that would pass puts the {surname} family at peace."
    some(n) => "The clerk has {n.with_noun("offer", "offers")} for the {surname} family."
  }
}

view Slip(offer: Offer, writer: FamilyId, surname: Str) {
  live is_adopted = answers.is_adopted(offer, writer)

  // An amendment changes the letters above its offer, so they're scrolled to keep it in its place.
  // In a narrow window, it's the whole page that scrolls.
  action adopt() {
    restart if running

    slip = document.get_element_by_id("offer-{writer}-{offer.position}") else return
    top = slip.get_bounding_client_rect().top
    answers.adopt(offer, writer)
    await next_draw()

    // Another tab may have moved on, and then the offer has gone.
    if not slip.is_connected { return }
    for scroller in [slip.closest(".papers"), document.scrolling_element] {
      scroller?.scroll_by(top: slip.get_bounding_client_rect().top - top, behavior: :instant)
    }
  }

  <div
    id="offer-{writer}-{offer.position}"
    class="offer"
    class.adopted={@is_adopted}
    role="group"
    aria-label="Offer for {article(offer.position)}"
    tabindex="0"
    on.pointermove={answers.point_at((writer, offer.position))}
    on.pointerleave={answers.point_at(none)}
    on.focusin={answers.focus_on((writer, offer.position))}
    on.focusout={answers.focus_on(none)}
  >
    <h3>{article(offer.position)}</h3>
    <p class="sentence">{offer.clause.sentence(session.landmarks)}</p>
    <ul>
      <li>"Puts {offer.put_right.size} right: {surnames(offer.put_right)}."</li>
      if offer.upset.is_empty() {
        <li>"Takes nobody’s peace."</li>
      } else {
        <li class="danger">"Takes the peace of {surnames(offer.upset)}."</li>
      }
      <li>
        <strong>"{offer.at_peace} of {session.era.families.size}"</strong>" would be at peace."
      </li>
      if border.has_gap(offer.legs) {
        <li class="danger">"A gap would remain in the border."</li>
      } else {
        <li>"The border would have no gap."</li>
      }
    </ul>
    if @is_adopted {
      <p class="given" role="status">
        <Star/>"Adopted. The {surname} family has your word."
      </p>
    } else {
      <button class="small" on.click={adopt()}>"Adopt, and give my word"</button>
    }
  </div>
}

fn surnames(ids: [FamilyId]) -> Text {
  listed(ids.map(id => session.era.families[id].surname).sorted())
}
