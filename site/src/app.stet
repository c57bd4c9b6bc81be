import ./map/chart { Chart }
import ./session

view Page() {
  <main>
    <Chart/>
    <button on.click={session.advance()}>"Let 25 years pass"</button>
  </main>
}
