import ./fixtures { head, job, lip, mode_of, puff, sip, small_player, taps }
import ./game { Action }
import ./layout { Pairing }

test "the file has each layer, what's unplaced, the combinations and the broken habits" {
  var player = small_player()
  player.set_habit("Fire", puff)
  actions = [Action { name: "Aim", gesture: :hold }] + taps(["Fire", "Map", "Zoom"])
  mode = mode_of(actions, together: [[1, 2], [1, 2, 4]])
  var layout = Layout.layered(player, mode, 2, lip, puff) else panic("both are switches")
  _ = layout.add(Pairing { job: job(1), input: head, layers: [0] })
  _ = layout.add(Pairing { job: job(2), input: sip, layers: [0] })
  _ = layout.add(Pairing { job: job(3), input: sip, layers: [1] })
  expect sheet_text("Archery", [layout], :one_second) == """
    Setup sheet for Archery
    {legend}

    == Test ==

    Main layer
      Sip: Fire
      Puff: Go to Layer 2
      Head: Aim (hold)
      Lip: Pause

    Layer 2
      Sip: Map
      Puff: Go to Main layer
      Lip: Pause

    Unplaced
      Zoom: It's needed with Aim and Fire, and no input that suits it combines with Sip and Head.

    Needed together
      Aim + Fire: Head + Sip (Main layer)
      Aim + Fire + Zoom: incomplete

    Different from usual
      Fire: Sip, not Puff

    """
}
