// The small views that several panels share.
import ../attention
import ../law/territory { Standing }
import ../map/symbols
import ../people/family { FamilyId }

// A name that points out its house on the map, and opens its family's story.
pub view FamilyLink(id: FamilyId, children: view()) {
  <button
    class="link family-link"
    on.click={attention.follow(id)}
    on.pointerenter={attention.point_out(:family(id))}
    on.pointerleave={attention.point_out(none)}
  >
    children()
  </button>
}

// The map's mark for a family that has the commissioner's word. It needs no label beside words that
// say so.
pub view Star(label: Str? = none) {
  <svg
    class="star"
    viewBox="-7 -7.5 14 14"
    role="img"
    aria-label={label}
    aria-hidden={label is none}
  >
    <path d={symbols.star}/>
  </svg>
}

// A house's country, or "Disputed", in its color.
pub view Flag(standing: Standing) {
  <span class="flag {flag_class(standing)}">{standing.label()}</span>
}

// The class that gives a standing its color in style.css.
table flag_class(standing: Standing) -> Literal {
  :held(:vesper) => "vesper"
  :held(:matin)  => "matin"
  :disputed(_)   => "disputed"
}
