import site
import widgets/tooltips { Tooltips }
import ./sections/closing { Closing }
import ./sections/guessing { Guessing }
import ./sections/harshness { Harshness }
import ./sections/leveling { Leveling }
import ./sections/merit { Merit }
import ./sections/opening { Opening }
import ./sections/planning { Planning }
import ./sections/sharing { Sharing }

const config = site.Config { base: "./" }

view Page() {
  <main>
    <Opening/>
    <Merit/>
    <Harshness/>
    <Leveling/>
    <Guessing/>
    <Sharing/>
    <Planning/>
    <Closing/>
    <Tooltips/>
  </main>
}
