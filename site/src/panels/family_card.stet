// The story of the family that's being followed, on a card that lies on the map.
import icons { Icon }
import ../attention
import ../history
import ../land/grid
import ../people/family { FamilyId }
import ../people/story
import ../session
import ./pieces { Flag, Star }

pub view FamilyCard(id: FamilyId) {
  live chapters = story.of(id, session.lots_so_far)

  one = session.era.families.get(id) else return
  lot = session.settled.lots.get(id) else return

  // The card lies on the side of the map that the house isn't on.
  <aside
    class="family-card"
    class.on-left={grid.center(one.house).x > grid.middle.x}
    aria-label="The {one.surname} family"
  >
    <header>
      <h2>"{one.full_name()}, {one.trade.title}"</h2>
      <button
        class="ghost icon small"
        aria-label="Close the card"
        on.click={attention.follow(none)}
      >
        <Icon name={icons.x}/>
      </button>
    </header>
    <p class.danger={lot.grievance() is not none}>{story.situation(one, lot)}</p>
    if session.year_promised(id) is some(year) {
      <p class="promised"><Star/>"Has your word, since {year}."</p>
    }
    <ol>
      for chapter in @chapters key chapter.generation {
        <li>
          <span class="muted">"{history.year_of(chapter.generation)} "</span>
          <span>"{family.head_for(id, chapter.generation)} "</span>
          <Flag standing={chapter.lot.house}/>
        </li>
      }
    </ol>
  </aside>
}
