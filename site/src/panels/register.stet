// The register of families, with the disputed houses listed first.
import fields
import extra/data_table
import ../history
import ../people/family { FamilyId }
import ../session
import ./pieces { FamilyLink, Flag, Star }

data Entry { id: FamilyId, family: Text, country: Text, state: Text }
Entry is fields.Fields

const columns = [
  data_table.column("family", "Family", width: 135),
  data_table.column("country", "Country", width: 80),
  data_table.column("state", "State", width: 104),
]

live entries = List.filled_by(session.era.families.size, id => {
  (one, lot) = (session.era.families[id], session.settled.lots[id])
  Entry {
    id,
    family: "{one.surname}, {one.trade.title}",
    country: lot.house.label(),
    state: lot.grievance()?.label() else "At peace",
  }
})

pub view Register() {
  live table = data_table.table(
    @entries,
    entry => "{entry.id}",
    columns,
    default_sort: "family",
    is_paged: false,
  )

  <DisputedHouses/>
  if not session.promises.is_empty() { <Promises/> }
  <h2>"All {@entries.size} families"</h2>
  <data_table.Table table={@table} label="Families" cards={false}>
    view cell(entry, field) {
      lot = session.settled.lots.get(entry.id) else return
      match field {
        "family" => {
          if session.year_promised(entry.id) is not none { <Star label="Has your word"/> }
          <FamilyLink id={entry.id}>{entry.family}</FamilyLink>
        }
        "country" => <Flag standing={lot.house}/>
        else => <span class.danger={lot.grievance() is not none}>{entry.state}</span>
      }
    }
  </data_table.Table>
}

view DisputedHouses() {
  <h2>"Disputed houses"</h2>
  if session.settled.census.disputed.is_empty() {
    <p class="none">"None. Every house has a country."</p>
  }
  <ul class="disputed-houses">
    for id in session.settled.census.disputed {
      one = session.era.families.get(id) else continue
      :disputed(dispute) = session.settled.lots[id].house else continue
      <li><FamilyLink id={id}>{one.surname}</FamilyLink>": {dispute.reason}."</li>
    }
  </ul>
}

view Promises() {
  <h2><Star/>"Families who have your word"</h2>
  <ul class="promises">
    for promise in session.promises {
      one = session.era.families.get(promise.family) else continue
      <li>
        <FamilyLink id={promise.family}>{one.surname}</FamilyLink>
        ", since {history.year_of(promise.generation)}."
      </li>
    }
  </ul>
}
