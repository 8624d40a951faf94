// The whole picture, from back to front.
import ../camera { Camera }
import ../rules/crossing { Crossing }
import ../rules/guests { Outfit }
import ./backdrop { Backdrop }
import ./chef { Chef }
import ./fire { FireGradients, TorchOnPole }
import ./guest { BreakfastTable }
import ./guides { BalanceLine, LeanGauge }
import ./morsel { Morsel }
import ./pan { FryingPan }
import ./rigging { Tower, Wire }
import ./svg { pair, translate }
import ./wind { Wind }

pub view Stage(outfit: Outfit, trip: Crossing, camera: Camera, shows_guides: Bool, ...svg) {
  live has_guides = shows_guides and not trip.is_falling()

  <svg
    class="stage"
    viewBox="0 0 {pair(camera.size)}"
    preserveAspectRatio="none"
    role="img"
    aria-label="The high wire"
    ...
  >
    <Backdrop camera={camera}/>
    if trip.course.gusts > 0.0 {
      <Wind wind={trip.wind()} ticks={trip.ticks} camera={camera}/>
    }
    <FireGradients/>
    <g transform={translate(camera.origin * -1.0)}>
      for i, torch in trip.torches() key i {
        <TorchOnPole torch={torch} foot_x={trip.course.posts[i].x}/>
      }
      <Wire rope={trip.rope} wheel_x={trip.rider.x} knots={trip.course.knots} wind={trip.wind()}/>
      <Tower left={-200.0} width={200}/>
      <Tower left={trip.course.length} width={560}/>
      <g transform="translate({trip.course.length + 380.0})">
        <BreakfastTable outfit={outfit} served={trip.foods.filter(item => item.is_served())}/>
      </g>
      <g class="rider" transform={translate(trip.wheel())}>
        if @has_guides { <BalanceLine trip={trip}/> }
        <Chef rider={trip.rider} pan={trip.arm.reach}/>
      </g>
      <g class="pan" transform={translate(trip.pan())}>
        <FryingPan at={trip.pan()} torches={trip.torches()}/>
      </g>
      for i, item in trip.foods key i {
        <Morsel item={item} trip={trip}/>
      }
    </g>
    // The gauge is in front of everything, and doesn't bounce with the rope.
    if @has_guides {
      <g transform={translate(camera.anchor)}><LeanGauge lean={trip.rider.lean}/></g>
    }
  </svg>
}
