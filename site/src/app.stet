import site
import widgets/tooltips { Tooltips }
import ./sections/guessing { Guessing }
import ./sections/harshness { Harshness }
import ./sections/leveling { Leveling }
import ./sections/merit { Merit }

const config = site.Config { base: "./" }

view Page() {
  <main>
    <h1>"The Luck of the Reader"</h1>
    <Merit/>
    <Harshness/>
    <Leveling/>
    <Guessing/>
    <Tooltips/>
  </main>
}
