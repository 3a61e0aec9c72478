// One picture, drawn to scale within the dish. The drawing's units are micrometers.
import ./look { glow, Look }
import ./words
import /share/wire { PictureView }

pub view Picture(picture: PictureView, edit look: Look) {
  (area, region) = (picture.shot.area, @look.region)

  <figcaption>
    <h3>"Picture {picture.number.with_commas()}"</h3>
    <span>
      "Minute {picture.shot.minute.with_commas()}, brightness {picture.shot.brightness}, "
      "{words.area(area)}. "
      if picture.spots.is_empty() {
        <strong>"This picture has no spots."</strong>
      } else {
        "{words.counted(picture.spots.size, "spot")}."
      }
    </span>
  </figcaption>
  <svg
    viewBox="{region.x} {region.y} {region.width} {region.height}"
    role="img"
    aria-label="Picture {picture.number}"
  >
    <rect class="area" x={area.x} y={area.y} width={area.width} height={area.height}/>

    // A spot may be only a few pixels across, so each has a wider target, beneath all of the spots.
    for spot in picture.spots key spot.label {
      <circle
        class="target"
        cx={spot.x}
        cy={spot.y}
        r={F64(region.width) / 60.0}
        on.pointerdown={@look.press(spot, picture.spots)}
      />
    }
    for spot in picture.spots key spot.label {
      <circle
        class="spot"
        data-label={spot.label}
        cx={spot.x}
        cy={spot.y}
        r={F64(spot.size) / 2.0}
        fill-opacity={glow(spot.intensity).to_fixed(3)}
        on.pointerdown={@look.press(spot, picture.spots)}
      />
    }
    for spot in picture.spots if @look.chosen == spot.label key spot.label {
      <circle class="chosen" cx={spot.x} cy={spot.y} r={F64(spot.size) / 2.0 + 6.0}/>
    }
  </svg>
}
