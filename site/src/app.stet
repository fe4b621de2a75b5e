import widgets/toasts
import widgets/tooltips
import ./game
import ./views/album { Album }
import ./views/cover { Cover }
import ./views/bag { Bag, OpenedPacket }

view Page() {
  <div class="light">
    if game.is_started { <SchoolDay/> } else { <Cover/> }
    <OpenedPacket/>
    <toasts.ToastList/>
    <tooltips.Tooltips/>
  </div>
}

view SchoolDay() {
  <main class="school-day">
    <div class="recess"><Bag/></div>
    <Album/>
  </main>
}
