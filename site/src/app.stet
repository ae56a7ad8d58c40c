import ./views/mats { Mats }
import ./views/top_bar { TopBar }

view Page() {
  <div class="console">
    <TopBar/>
    <main>
      <Mats/>
    </main>
  </div>
}
