// Laws about several calls. This file is only here for its proofs.

import ./extensible { Node }

// Whatever opens comes back unchanged from its own view, with nothing dropped.
pub fn round_trip(document: Node, extensions: [Text]) -> extensible.Written? {
  claim succeeds
  claim if succeeds and result is some(written) {
    written is :lossless(saved) and identical(saved, document)
  }

  reading = extensible.open(document, extensions) catch _ { return none }
  reading.write_back(reading.view)
}
