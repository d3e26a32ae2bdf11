// How the measured intervals divide at an anchor.
part of evidence

pub proof fn measured_splits(anchors: [Anchor], at: Int) {
  require 0 <= at < anchors.size
  claim measured_in(anchors) == measured_in(anchors[..at + 1]) + measured_in(anchors[at..])

  if at < anchors.size - 1 { measured_splits(anchors[..anchors.size - 1], at) }
}
