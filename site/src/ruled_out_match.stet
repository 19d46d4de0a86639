// The card for a pair that has been ruled out.
import ../../src/review { Decided }
import ./comparison { BothSides, CardFooter, Signature }
import ./reading { Decision }
import ./statement { BagNow }

pub view RuledOutMatch(ruled_out: Decided, may_reconsider: Bool, on.decide: Decision) {
  live bags_differ = ruled_out.comparison.held.bag != ruled_out.comparison.lost.bag

  <article class="card stack ruled-out">
    <BothSides comparison={ruled_out.comparison}>
      view above_entries(statement) {
        if @bags_differ { <BagNow statement={statement}/> }
      }
    </BothSides>
    <CardFooter>
      <Signature verb="Ruled out" decided={ruled_out} class="status"/>
      if may_reconsider {
        <button on.click={await on.decide(:reconsider)}>"Reconsider"</button>
      }
    </CardFooter>
  </article>
}
