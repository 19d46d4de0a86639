// What a visitor sees: how the desk works, and the form to sign in or join.
import icons { Icon }
import ../../share/bags { BagSize, Color }
import ./layout { Brand }
import ./sign_in { SignInForm }
import ./suitcase { Suitcase }

const on_the_belt: List<(Color, BagSize)> = [
  (:blue, :large), (:yellow, :small), (:black, :medium), (:black, :medium), (:red, :large),
  (:patterned, :small),
]

pub view Welcome() {
  <main class="welcome">
    <div class="pitch dark">
      <Brand/>
      <h1>"Left the airport with the wrong bag?"</h1>
      <p class="lead">
        "Someone else probably has yours. We'll find them, even if it takes three of you to sort it out."
      </p>
      <div class="belt">
        for i, bag in on_the_belt key i { <Suitcase color={bag.0} size={bag.1}/> }
      </div>
    </div>
    <div class="entrance"><SignInForm/></div>
    <ol class="how dark">
      <Step icon={icons.tag} title="Report the bags">
        "Give the flight, color and size of the one you lost, and of any that you took."
      </Step>
      <Step icon={icons.scan_search} title="The desk checks">
        "An agent compares what the holder sees with what the owner remembers."
      </Step>
      <Step icon={icons.handshake} title="You're introduced">
        "Only then do you see how to reach each other."
      </Step>
    </ol>
  </main>
}

view Step(icon: icons.Drawing, title: Str, children: view()) {
  <li><h2><Icon name={icon}/>{title}</h2><p>children()</p></li>
}
