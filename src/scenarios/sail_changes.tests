// When a change of sails pays, and when the wind forces one.
import server/scenarios
import ./helpers { ask, with_hoisted }
import ./situations { broad_reach }

with scenarios

test "a change is judged over the distance that's sent, or else the usual leg" {
  with_hoisted("genoa", () => {
    // Ten miles take 5070 seconds or 4556, and the change takes 120.
    expect ask(broad_reach).ends_with(" sails=spinnaker change=pays saves=394\n")
    expect ask("{broad_reach} dist=2").ends_with(" made_good=7.10 sails=genoa change=no\n")
  })
}

test "a change isn't credited with what a zigzag would gain under the sails that are up" {
  running = "TARGET 1 awa=178S aws=7 bsp=0 hdg=0 set=322 drift=3 brg=335"
  with_hoisted("genoa", () => {
    // Zigzagging, two miles take 1084 seconds under the genoa, or 967 and 120 for the spinnaker.
    expect ask("{running} dist=2").ends_with(" sails=genoa change=no\n")
    expect ask("{running} dist=2.1").contains(" sails=spinnaker change=pays ")
  })
}

test "the limit goes by the true wind, and not by what's felt running before it" {
  with_hoisted("spinnaker", () => {
    running = "TARGET 1 awa=180P bsp=10 hdg=0 set=0 drift=0 brg=0"
    expect ask("{running} aws=14").ends_with(" sails=spinnaker change=no\n")
    expect ask("{running} aws=14.01").ends_with(" sails=jib change=needed reason=over_limit\n")
  })
}
