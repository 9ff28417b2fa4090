// What a visitor sees.
import ../../share/garden { Bed }
import ./plant_guide
import ./sign_in { SignInForm }
import ./year_strip { YearStrip }

const example = Bed { name: "an example bed", blooming: [:april, :may, :june, :july, :august] }

pub view Welcome() {
  <main class="welcome">
    <div class="stack">
      <h1>"Fill the Bare Months"</h1>
      <p class="pitch">
        "Someone in the club has a spare plant that flowers just when your bed doesn't."
      </p>
      <YearStrip
        bed={example}
        accepted={plant_guide.search("Winter aconite")}
        preview={plant_guide.search("Dahlia")}
      />
      <ol>
        <li>"Describe a bed: its light, its soil, and when it's in bloom."</li>
        <li>"See which spare plants would fill the most bare months."</li>
        <li>"Ask for one, and offer what you can spare."</li>
      </ol>
    </div>
    <SignInForm/>
  </main>
}
