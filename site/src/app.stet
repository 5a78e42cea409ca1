import ./art/panel { Panel }
import ./rules/script { Script }
import ./story/people { Role }

view Page() {
  <main>
    for side in Role.all {
      for i, exchange in Script.opening().exchanges() key i {
        <svg viewBox="0 0 400 400" width="310" style.display="inline">
          <Panel side={side} exchange={exchange} is_heard={true}/>
        </svg>
      }
    }
  </main>
}
