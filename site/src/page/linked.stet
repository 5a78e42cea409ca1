// What a ring's link opens.
import ../rules/code { script_in }
import ./link
import ./reading { Reading }
import ./room { Room }

pub view Linked(code: Str) {
  if script_in(code) is some(script) { <Reading script={script}/> } else { <NoRing/> }
}

view NoRing() {
  <Room side={:potter}>
    <main class="doorstep">
      <h2 tabindex="-1" autofocus>"This link doesn’t hold a ring."</h2>
      <p>"Part of it may have been lost when it was copied."</p>
      <button class="primary" on.click={link.leave()}>"Back to my tale"</button>
    </main>
  </Room>
}
