// Where a teacher writes a class, and sees its versions take shape.
import ../../share/version { Length }
import ../../src/classes
import ./layout { Shell }
import ./plan_panel { PlanPanel }
import ./pose_list { PoseList }

view ClassScreen(id: Text, edit length: Length = :short) at "/studio/{id}" in Shell {
  live class = await Server.classes.one(id)
  live version = @class.plans.first_where(plan => plan.length == @length)?.version

  <title>{@class.details.title}</title>
  <hgroup>
    <h1>{@class.details.title}</h1>
    <p>"{@class.details.level.label} · {@class.teacher}"</p>
  </hgroup>
  <div class="beside">
    <PoseList class_id={id} sequence={@class.sequence} version={@version}/>
    <PlanPanel plans={@class.plans} pose_count={@class.sequence.slots.size} length={edit @length}/>
  </div>
}
