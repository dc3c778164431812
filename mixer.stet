// Mixes a meeting's uneven audio streams into a separate feed for each participant.

pub module

import ./sound

pub type Mix = sound.Mix
