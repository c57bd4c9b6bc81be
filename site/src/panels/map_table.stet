// The map with all that lies on it or under it: the zoom, a family's card and the key.
import extra/zoomable { Zoomable }
import ../attention
import ../map/chart { Chart }
import ../map/symbols
import ./family_card { FamilyCard }

pub view MapTable() {
  <section class="map" aria-label="Map">
    <div class="sheet">
      <div class="frame"><Zoomable label="The map" most={4.0}><Chart/></Zoomable></div>
      if attention.followed is some(id) { <FamilyCard id={id}/> }
      <Key/>
    </div>
  </section>
}

view Key() {
  <ul class="key" aria-label="Key">
    <li>
      <Sample><path d="M-11 0h22" stroke-width="2.5" stroke-dasharray="7 3 2 3"/></Sample>"Border"
    </li>
    <li><Sample><path d="M-11 0h22"/></Sample>"Former border"</li>
    <li>
      <Sample>
        <path d="M-11 0h22" stroke="white" stroke-width="1.6" stroke-dasharray="1.5 3"/>
      </Sample>
      "Coast of 1783"
    </li>
    <li>
      <Sample><path class="alarm" d="M-11 6l12-12m-7 12l12-12m-7 12l12-12"/></Sample>"Disputed"
    </li>
    <li>
      <Sample><circle class="alarm" r="7.5"/><path d={symbols.house} fill="#7d4bb0"/></Sample>
      "Family with a grievance"
    </li>
    <li><Sample><path class="alarm" d={symbols.ruin}/></Sample>"Lost landmark"</li>
  </ul>
}

view Sample(children: view()) {
  <svg viewBox="-13 -9 26 18" aria-hidden="true">children()</svg>
}
