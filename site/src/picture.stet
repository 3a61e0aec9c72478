// One picture, drawn to scale within the dish. The drawing's units are micrometers.
import ./look { glow, Look }
import ./marks { Role }
import ./words
import /share/label { Label }
import /share/stage { Area, whole_dish }
import /share/wire { PictureView }

// `aim` is the area of the next shots.
pub view Picture(
  picture: PictureView,
  edit look: Look,
  roles: Map<Label, Role>,
  aim: Area?,
  on.aim: Area,
) {
  var drag_start: (Int, Int)? = none
  var dragged: Area? = none

  fn drag_to(pointer: PointerEvent) {
    start = @drag_start else return
    @dragged = @look.area_between(start, @look.place_of(pointer))
  }

  fn end_drag() {
    @drag_start = none
    @dragged = none
  }

  (area, region) = (picture.shot.area, @look.region)

  <figcaption>
    <h3>"Picture {picture.number.with_commas()}"</h3>
    <span>
      "Minute {picture.shot.minute.with_commas()}, brightness {picture.shot.brightness}, "
      "{words.area(area)}. "
      if picture.spots.is_empty() {
        <strong>"This picture has no spots."</strong>
      } else {
        "{words.counted(picture.spots.size, "spot")}."
      }
    </span>
  </figcaption>
  <svg
    viewBox="{region.x} {region.y} {region.width} {region.height}"
    role="img"
    aria-label="Picture {picture.number}"
    on.pointerdown={
      if event.button == 0 and aim is not none { @drag_start = @look.place_of(event) }
    }
    on.pointermove={drag_to(event)}
    on.pointerup={
      drag_to(event)
      if @dragged is some(wanted) { on.aim(wanted) }
      end_drag()
    }
    on.pointercancel={end_drag()}
  >
    <rect class="area" x={area.x} y={area.y} width={area.width} height={area.height}/>

    // A spot may be only a few pixels across, so each has a wider target, beneath all of the spots.
    for spot in picture.spots key spot.label {
      <circle
        class="target"
        cx={spot.x}
        cy={spot.y}
        r={F64(region.width) / 60.0}
        on.pointerdown={@look.press(spot, picture.spots)}
      />
    }
    for spot in picture.spots key spot.label {
      <circle
        class="spot"
        data-label={spot.label}
        cx={spot.x}
        cy={spot.y}
        r={F64(spot.size) / 2.0}
        fill-opacity={glow(spot.intensity).to_fixed(3)}
        on.pointerdown={@look.press(spot, picture.spots)}
      />
    }
    for spot in picture.spots key spot.label {
      role = roles.get(spot.label) else continue
      radius = F64(spot.size) / 2.0 + 2.0
      <g class="mark {role.name}" data-marks={spot.label}>
        <circle cx={spot.x} cy={spot.y} r={radius}/>
        <text x={F64(spot.x) + radius} y={spot.y} font-size={F64(region.width) / 36.0}>
          {role.letters}
        </text>
      </g>
    }
    for spot in picture.spots if @look.chosen == spot.label key spot.label {
      <circle class="chosen" cx={spot.x} cy={spot.y} r={F64(spot.size) / 2.0 + 6.0}/>
    }
    if (@dragged else aim) is some(next) and next != whole_dish {
      <rect class="aim" x={next.x} y={next.y} width={next.width} height={next.height}/>
    }
  </svg>
}
