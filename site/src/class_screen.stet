// Where a teacher writes a class, and sees its versions take shape.
import ../../share/version { Length }
import ../../src/classes
import ./class_header { ClassHeader }
import ./class_status { StatusNotice }
import ./layout { Shell }
import ./length_picker { LengthPicker }
import ./plan_panel { PlanPanel }
import ./pose_list { PoseList }

view ClassScreen(id: Text, edit length: Length = :short) at "/studio/{id}" in Shell {
  live class = await Server.classes.one(id)
  live plan = @class.plans.first_where(it => it.length == @length) else panic("each has a plan")

  <ClassHeader class={@class} section={:poses}/>
  <StatusNotice status={@class.status}/>

  // On a phone, the panel and its tabs are a long way down.
  <div class="narrow-only"><LengthPicker offered={Length.all} length={edit @length}/></div>
  <div class="beside">
    <PoseList class_id={id} sequence={@class.sequence} plan={@plan}/>
    <PlanPanel plans={@class.plans} pose_count={@class.sequence.slots.size} length={edit @length}/>
  </div>
}
