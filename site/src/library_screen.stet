// The classes that members can choose from.
import ./layout { Shell }

view LibraryScreen() at "/" in Shell {
  <title>"Classes"</title>
  <h1>"Classes"</h1>
  <p class="empty">"No classes have been released yet."</p>
}
