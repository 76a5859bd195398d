// Lays out the whole picture.
import ./charts
import ./overlays
import ./recording { Recording }
import ./scene
import ./svg { Area, Playback, TicksPerSecond, label }

const artwork: Str = embed "artwork.svg"

const title = "Taking turns in the huddle"

const lead =
  "Nobody is in charge. The coldest penguin that can leave just walks around to a warmer place."

// The three panels are beside the scene, so that they can't hide a bird.
const scene_area = Area { x: 24.0, y: 84.0, width: 580.0, height: 540.0 }
const weather_area = Area { x: 612.0, y: 84.0, width: 132.0, height: 136.0 }
const map_area = Area { x: 612.0, y: 228.0, width: 132.0, height: 336.0 }
const key_area = Area { x: 612.0, y: 572.0, width: 132.0, height: 52.0 }
const timeline_area = Area { x: 24.0, y: 662.0, width: 720.0, height: 26.0 }
const bars_area = Area { x: 800.0, y: 112.0, width: 368.0, height: 380.0 }
const evenness_area = Area { x: 800.0, y: 560.0, width: 368.0, height: 108.0 }

pub fn draw(recorded: Recording, followed: Size, speed: TicksPerSecond) -> Text {
  playback = Playback { ticks: recorded.finished.ticks, speed }
  [
    "<svg xmlns='http://www.w3.org/2000/svg' viewBox='0 0 1200 720'>\n<title>{title}</title>\n{artwork}",
    "<rect width='1200' height='720' fill='#fbfcfe'/>\n",
    label(24.0, 42.0, "title", title),
    label(24.0, 67.0, "lead", lead),
    scene.draw(recorded, playback, followed, scene_area),
    overlays.snow(recorded.spells, playback, scene_area),
    overlays.weather_report(recorded.spells, playback, weather_area),
    overlays.route_map(recorded, playback, map_area),
    overlays.warmth_key(key_area),
    charts.timeline(recorded, playback, followed, timeline_area),
    charts.time_outside(recorded, playback, followed, bars_area),
    charts.evenness(recorded, playback, evenness_area),
    "</svg>\n",
  ].join("")
}
