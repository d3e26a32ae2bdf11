// How the measured intervals divide at an anchor.
part of measuring

pub proof fn measured_splits(anchors: [Anchor], at: Int, seasons: Seasons?) {
  require 0 <= at < anchors.size
  claim weighed_in(anchors, seasons)
    == weighed_in(anchors[..at + 1], seasons) + weighed_in(anchors[at..], seasons)

  if at < anchors.size - 1 { measured_splits(anchors[..anchors.size - 1], at, seasons) }
}
