// Each field has its own time of day, and its own crop beside the track.
import ../rules/farm { Field }

pub type Crop = cabbages | daisies | wheat

// The sky is listed from the top down, and the hills from far to near.
pub data Colors {
  sky: List<Text>,
  hills: List<Text>,
  grass: List<Text>,
  leaves: List<Text>,
  track: Text,
  crop: Crop,
}

const noon = Colors {
  sky: ["#2f86d0", "#74bdec", "#d9f1f2"],
  hills: ["#a3cfd0", "#8cc49c", "#79b665"],
  grass: ["#62a446", "#54953f", "#468539"],
  leaves: ["#2c6b3c", "#3d8545", "#58a04f"],
  track: "#d9b47c",
  crop: :cabbages,
}

const morning = Colors {
  ..noon,
  sky: ["#3f94c4", "#8fcbdc", "#fdeccb"],
  hills: ["#b7d3c4", "#9bc795", "#86b862"],
  crop: :daisies,
}

const afternoon = Colors {
  ..noon,
  sky: ["#2a9bb8", "#7fcfd6", "#f3f3cd"],
  hills: ["#b1d4b8", "#b2cc7e", "#a0bd52"],
  grass: ["#86ab3d", "#749c38", "#618b34"],
  crop: :daisies,
}

const harvest = Colors {
  ..noon,
  sky: ["#2e64b8", "#6fa3e0", "#dfe7f2"],
  hills: ["#b0bdd9", "#c8c48e", "#d3b95e"],
  grass: ["#c09c3e", "#b08a35", "#9c772e"],
  track: "#ecd6a6",
  crop: :wheat,
}

const evening = Colors {
  sky: ["#3b3577", "#c2607f", "#ffbe73"],
  hills: ["#c9808a", "#94637d", "#69616a"],
  grass: ["#586142", "#48543d", "#394637"],
  leaves: ["#27403a", "#365340", "#5c6e43"],
  track: "#c28d66",
  crop: :wheat,
}

pub table colors_of(field: Field) -> Colors {
  :garden  => noon
  :orchard => morning
  :meadow  => afternoon
  :mill    => harvest
  :sunset  => evening
}
