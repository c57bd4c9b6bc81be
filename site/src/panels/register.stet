// The register of families, with the disputed houses listed first.
import fields
import extra/data_table
import ../attention
import ../people/family { FamilyId }
import ../people/letters { country }
import ../people/story
import ../session

data Entry { id: FamilyId, family: Text, country: Text, state: Text }
Entry is fields.Fields

const columns = [
  data_table.column("family", "Family", width: 135),
  data_table.column("country", "Country", width: 80),
  data_table.column("state", "State", width: 104),
]

live entries = List.filled_by(session.era.families.size, id => {
  (one, lot) = (session.era.families[id], session.settled.lots[id])
  Entry {
    id,
    family: "{one.surname}, {one.trade.title}",
    country: if lot.house is :disputed(_) { "Disputed" } else { country(lot.house) },
    state: lot.grievance()?.label() else "At peace",
  }
})

pub view Register() {
  live table = data_table.table(
    @entries,
    entry => "{entry.id}",
    columns,
    default_sort: "family",
    is_paged: false,
  )

  <DisputedHouses/>
  <h2>"All {@entries.size} families"</h2>
  <data_table.Table table={@table} label="Families" cards={false}>
    view cell(entry, field) {
      lot = session.settled.lots.get(entry.id) else return
      match field {
        "family" => <FamilyLink id={entry.id}>{entry.family}</FamilyLink>
        "country" => <span class="flag {story.flag_class(lot.house)}">{entry.country}</span>
        else => <span class.danger={lot.grievance() is not none}>{entry.state}</span>
      }
    }
  </data_table.Table>
}

view DisputedHouses() {
  <h2>"Disputed houses"</h2>
  if session.settled.census.disputed.is_empty() {
    <p class="none">"None. Every house has a country."</p>
  }
  <ul class="disputed-houses">
    for id in session.settled.census.disputed {
      one = session.era.families.get(id) else continue
      :disputed(dispute) = session.settled.lots[id].house else continue
      <li><FamilyLink id={id}>{one.surname}</FamilyLink>": {dispute.reason}."</li>
    }
  </ul>
}

// A name that points out its house on the map, and opens its family's story.
pub view FamilyLink(id: FamilyId, children: view()) {
  <button
    class="link family-link"
    on.click={attention.follow(id)}
    on.pointerenter={attention.point_out(:family(id))}
    on.pointerleave={attention.point_out(none)}
  >
    children()
  </button>
}
