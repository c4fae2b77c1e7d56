import ./network { Network, Step }

// The network after these steps from normal. It fails with the Hazard if one is refused.
pub fn after_steps(steps: [Step]) -> Network {
  var network = Network.normal()
  for step in steps { network = network.after(step) }
  network
}

// The same, but passing over any step that's refused.
pub fn after_trying(steps: [Step]) -> Network {
  var network = Network.normal()
  for step in steps {
    network = network.after(step) catch _ { continue }
  }

  network
}
