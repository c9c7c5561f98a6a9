import ./map { VillageMap }
import ./verses { verses }

view Page() {
  <div class="page dark">
    <header class="masthead"><h1>"One Syllable Per Doorstep"</h1></header>
    <main>
      <div class="stage"><VillageMap village={verses[0].start}/></div>
    </main>
  </div>
}
