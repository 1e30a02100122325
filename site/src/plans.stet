// Ready-made sets of lanes, which are drawn just as a person's are.
import ./layout { Drawn, Layout }
import ./path { Path }
import ./track { Track }

pub table Plan | label: Str {
  fishbone     | "Fishbone"
  delta        | "River delta"
  bare         | "Just the road"
  four_gates   | "Four gates"
}

// A stroke runs from its tip to the track or the gate that it joins.
type Stroke = List<(F32, F32)>

const fishbone_strokes: List<Stroke> = [
  [(150, 310), (150, 420), (110, 530)],
  [(230, 720), (250, 620), (225, 480)],
  [(440, 190), (440, 290), (380, 420)],
  [(490, 660), (530, 540), (490, 400)],
  [(760, 220), (740, 330), (670, 420)],
  [(770, 720), (810, 600), (780, 460)],
  [(1040, 230), (1020, 360), (950, 480)],
  [(1050, 720), (1090, 610), (1060, 490)],
  [(1310, 220), (1290, 330), (1210, 450)],
  [(1330, 680), (1350, 560), (1320, 420)],
]

const delta_strokes: List<Stroke> = [
  [(820, 130), (620, 150), (430, 250), (250, 350), (130, 520)],
  [(1090, 790), (850, 760), (620, 690), (400, 600), (230, 480)],
  [(1330, 150), (1180, 200), (1000, 260), (800, 340), (640, 410)],
  [(1380, 750), (1260, 650), (1100, 590), (930, 480)],
  [(120, 240), (170, 310), (215, 390)],
  [(190, 770), (280, 690), (345, 560)],
  [(380, 100), (380, 190), (350, 290)],
  [(500, 800), (510, 720), (490, 630)],
  [(730, 290), (640, 250), (510, 210)],
  [(790, 600), (720, 640), (640, 690)],
  [(1020, 90), (980, 180), (920, 290)],
  [(1340, 320), (1230, 330), (1080, 240)],
  [(1340, 520), (1250, 550), (1160, 610)],
]

// The road keeps the most cars, since the main gate is twice as quick as the others.
const four_gates_strokes: List<Stroke> = [
  [(170, 270), (-50, 250)],
  [(440, 190), (300, 200), (130, 262)],
  [(760, 240), (760, 35)],
  [(1040, 220), (900, 170), (760, 150)],
  [(1310, 230), (1150, 140), (950, 185)],
  [(1560, 690), (1735, 700)],
  [(1330, 690), (1450, 730), (1620, 700)],
  [(230, 720), (250, 620), (225, 480)],
  [(490, 660), (530, 540), (490, 400)],
  [(770, 720), (810, 600), (780, 460)],
  [(1050, 720), (1090, 610), (1060, 490)],
]

pub fn Plan.layout(self) -> Layout {
  strokes = match self {
    :fishbone => fishbone_strokes
    :delta => delta_strokes
    :bare => []
    :four_gates => four_gates_strokes
  }

  // Any of these may open a gate, as a stroke that's drawn on the page may.
  Layout { lanes: strokes.map(stroke => Drawn { stroke, manner: :polite, opens_gate: true }) }
}

pub fn Plan.tracks(self, road: Path) -> List<Track> {
  layout = @layout()
  (tracks, _) = layout.lay_out(road)
  if tracks.size <= layout.lanes.size { panic("every plan has room for its lanes") }
  tracks
}
