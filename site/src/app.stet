import ./art/panel { Panel }
import ./rules/script { Script }
import ./story/people { Role }

view Page() {
  <main>
    for side in Role.all {
      for line in Script.opening().lines {
        <svg viewBox="0 0 400 400" width="310" style.display="inline">
          <Panel side={side} line={line}/>
        </svg>
      }
    }
  </main>
}
