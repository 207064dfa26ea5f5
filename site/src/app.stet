import site
import ./sections/merit { Merit }

const config = site.Config { base: "./" }

view Page() {
  <main>
    <h1>"The Luck of the Reader"</h1>
    <Merit/>
  </main>
}
