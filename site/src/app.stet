import site
import widgets/tooltips { Tooltips }
import ./desk/desk
import ./desk/tempers { Tempers }
import ./sections/closing { Closing }
import ./sections/guessing { Guessing }
import ./sections/harshness { Harshness }
import ./sections/leveling { Leveling }
import ./sections/merit { Merit }
import ./sections/opening { Opening }
import ./sections/own_search { OwnSearch }
import ./sections/planning { Planning }
import ./sections/sharing { Sharing }

// Only the desk's sliders may call the two functions that change its committee.
claim never uses desk.set_harshness except [Tempers]
claim never uses desk.set_taste except [Tempers]

const config = site.Config { base: "./" }

view Page() {
  <main>
    <Opening/>
    <Merit/>
    <Harshness/>
    <Leveling/>
    <Guessing/>
    <Sharing/>
    <Planning/>
    <OwnSearch/>
    <Closing/>
    <Tooltips/>
  </main>
}
