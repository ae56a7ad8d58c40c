import widgets/tooltips
import ./views/mats { Mats }
import ./views/finish { Finish }
import ./views/timeline { Timeline }
import ./views/top_bar { TopBar }

view Page() {
  <div class="console">
    <TopBar/>
    <main>
      <div class="floor"><Mats/><Timeline/></div>
      <div class="outlook"><Finish/></div>
    </main>
    <tooltips.Tooltips/>
  </div>
}
