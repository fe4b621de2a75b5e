import widgets/dialog
import widgets/toasts
import widgets/tooltips
import ./game
import ./saving
import ./views/album { Album }
import ./views/cover { Cover }
import ./views/bag { Bag, OpenedPacket }
import ./views/errands { Bell, TuckShop }
import ./views/infants { Fence, FenceLink }
import ./views/last_day { AlbumComplete, LastDay }
import ./views/news { BusNews, FenceNews }
import ./views/presses { press_guard }
import ./views/proposal { Proposal }
import ./views/swap_mat { SwapMat }
import ./views/top_bar { TopBar }
import ./views/yard { Yard }

// Whichever control saves, it carries on the term that you saw, unless you've agreed to lose that.
claim before saving.save(next, seen) { next.carries_on(seen) or dialog.confirm returned true }
claim never uses Storage.set except [saving.save, saving.catch_up]

// No button makes a move on the second half of a double click or tap.
claim before game.play(_) { press_guard.counts returned true }

view Page() {
  <div class="light">
    if saving.is_unsaved {
      <p class="unsaved" role="alert">"This game isn't saved on this device."</p>
    }
    if game.is_started { <SchoolDay/> } else { <Cover/> }
    <OpenedPacket/>
    <dialog.ConfirmDialog/>
    <toasts.ToastList/>
    <tooltips.Tooltips/>
  </div>
}

view SchoolDay() {
  <TopBar/>
  <main class="school-day">
    <div class="recess">
      if game.term.is_over { <LastDay/> } else { <Recess/> }
    </div>
    <Album/>
  </main>
}

view Recess() {
  if game.term.yours().missing().is_empty() { <AlbumComplete/> }
  <div class="errands"><Bag/><TuckShop/><Bell/><FenceLink/></div>
  <Yard><Proposal/><SwapMat/></Yard>
  if game.term.has_fence { <Fence/> }
  <FenceNews/>
  <BusNews/>
}
