// Two pictures side by side, and the spot that's chosen in them.
import ./look { find_spot, Look, Side }
import ./marks { Role }
import ./picture { Picture }
import ./words
import /share/label { Label }
import /share/stage { Area, whole_dish }
import /share/wire { PictureView }

table Way | arrow: Str | x: Int | y: Int {
  left    | "◂"        | -1     | 0
  up      | "▴"        | 0      | -1
  down    | "▾"        | 0      | 1
  right   | "▸"        | 1      | 0
}

pub view Viewer(
  pictures: [PictureView],
  edit look: Look,
  roles: Map<Label, Role>,
  aim: Area?,
  on.aim: Area,
  children: view(),
) {
  count = pictures.size
  (left, right) = @look.numbers(count)
  chosen = if @look.chosen is some(label) { find_spot(pictures, label) } else { none }
  is_whole = @look.region == whole_dish

  <section class="viewer card" aria-label="Pictures">
    if count == 0 {
      <p>"This dish has no pictures."</p>
    } else {
      <div class="tools">
        <button disabled={not @look.can_step(-1, count)} on.click={@look.step(-1, count)}>
          "← Earlier"
        </button>
        <button disabled={not @look.can_step(1, count)} on.click={@look.step(1, count)}>
          "Later →"
        </button>
        <button class="apart" disabled={not @look.can_zoom_in()} on.click={@look.zoom_in(chosen)}>
          "Zoom in"
        </button>
        <button disabled={is_whole} on.click={@look.zoom_out()}>"Zoom out"</button>
        for way in Way.all {
          <button
            aria-label="Move the view {way.name}"
            disabled={is_whole}
            on.click={@look.pan(way.x, way.y)}
          >
            {way.arrow}
          </button>
        }
        <span class="hint">"Showing {words.area(@look.region)}"</span>
      </div>
      <div class="pair">
        if count > 1 {
          <Pane
            side={:left}
            number={left}
            pictures={pictures}
            look={edit @look}
            roles={roles}
            aim={aim}
            on.aim={on.aim(value)}
          />
        }
        <Pane
          side={:right}
          number={right}
          pictures={pictures}
          look={edit @look}
          roles={roles}
          aim={aim}
          on.aim={on.aim(value)}
        />
      </div>
      <div class="chooser">
        <p class="measurements" role="status">
          if chosen is some(spot) {
            <strong>{spot.label}</strong>
            ": x {spot.x} µm, y {spot.y} µm, intensity {spot.intensity}, size {spot.size} µm"
          } else {
            "Choose a spot to see its measurements. Where spots overlap, click again for the next."
          }
        </p>
        children()
      </div>
    }
  </section>
}

view Pane(
  side: Side,
  number: Int,
  pictures: [PictureView],
  edit look: Look,
  roles: Map<Label, Role>,
  aim: Area?,
  on.aim: Area,
) {
  picture = pictures[number - 1]
  chosen_here = if @look.chosen is some(label) and label.picture == number { "{label}" } else { "" }

  <figure class={side.name}>
    <Picture picture={picture} look={edit @look} roles={roles} aim={aim} on.aim={on.aim(value)}/>
    <div class="tools">
      <select
        aria-label="Picture on the {side.name}"
        value={number}
        on.change={@look.show(side, value, pictures.size)}
      >
        <PictureOptions pictures={pictures}/>
      </select>

      // This reaches every spot by keyboard, however they overlap.
      <select
        aria-label="Spot on the {side.name}"
        value={chosen_here}
        on.change={
          if picture.spots.first_where(spot => "{spot.label}" == value) is some(spot) {
            @look.choose(spot)
          } else {
            @look.chosen = none
          }
        }
      >
        <option value="">"Choose a spot"</option>
        for spot in picture.spots key spot.label {
          <option value="{spot.label}">
            {spot.label}
            if roles.get(spot.label) is some(role) { ", {role.words}" }
          </option>
        }
      </select>
    </div>
  </figure>
}

view PictureOptions(pictures: [PictureView]) {
  for picture in pictures key picture.number {
    <option value={picture.number}>"Picture {picture.number}, minute {picture.shot.minute}"</option>
  }
}
