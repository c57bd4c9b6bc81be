// The map with all that lies on it or under it: the zoom, a family's card and the key.
import extra/zoomable { Zoomable }
import ../answers
import ../attention
import ../clerk { Offer }
import ../law/border
import ../map/chart { Chart }
import ../map/symbols
import ./family_card { FamilyCard }

pub view MapTable() {
  <section class="map" aria-label="Map">
    <div class="sheet">
      <div class="frame">
        <Zoomable label="The map" most={4.0}><Chart/></Zoomable>
        if answers.sketched is some(offer) { <Caption offer={offer}/> }
      </div>
      if attention.followed is some(id) { <FamilyCard id={id}/> }
      <Key/>
    </div>
  </section>
}

// It lies over the map, so that it shows however far that's zoomed.
view Caption(offer: Offer) {
  <ul class="caption" aria-label="Key to the proposal">
    <li>
      <Sample><path class="pencil" d="M-9 0h19"/></Sample>
      <strong>
        "Only a proposal"
        if border.has_gap(offer.legs) { ", with a gap" }
      </strong>
    </li>
    <li>
      <Sample><circle class="comfort" r="7"/><path class="sign" d={symbols.tick}/></Sample>
      "Put right"
    </li>
    if not offer.upset.is_empty() {
      <li>
        <Sample><circle class="harm" r="7"/><path class="sign" d={symbols.cross}/></Sample>
        "Loses peace"
      </li>
    }
  </ul>
}

view Key() {
  <ul class="key" aria-label="Key">
    <li>
      <Sample><path d="M-11 0h22" stroke-width="2.5" stroke-dasharray="7 3 2 3"/></Sample>"Border"
    </li>
    <li><Sample><path d="M-11 0h22"/></Sample>"Former border"</li>
    <li>
      <Sample>
        <path d="M-11 0h22" stroke="white" stroke-width="1.6" stroke-dasharray="1.5 3"/>
      </Sample>
      "Coast of 1783"
    </li>
    <li>
      <Sample><path class="alarm" d="M-11 6l12-12m-7 12l12-12m-7 12l12-12"/></Sample>"Disputed"
    </li>
    <li>
      <Sample><circle class="alarm" r="7.5"/><path class="vesper" d={symbols.house}/></Sample>
      "Family with a grievance"
    </li>
    <li><Sample><path class="gold" d={symbols.star}/></Sample>"Has your word"</li>
    <li><Sample><path class="alarm" d={symbols.ruin}/></Sample>"Lost landmark"</li>
  </ul>
}

view Sample(children: view()) {
  <svg viewBox="-13 -9 26 18" aria-hidden="true">children()</svg>
}
