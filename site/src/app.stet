import ./views/brief { Brief }
import ./views/face_map { FaceMap }
import ./views/mirror { Mirror }
import ./views/picker { Picker }
import ./views/stage { Stage }
import ./views/unrolled { Unrolled }

view Page() {
  <div class="page dark">
    <header class="masthead">
      <h1>"The Hexagon’s " <em>"Hidden Faces"</em></h1>
      <Picker/>
    </header>
    <main>
      <div class="table">
        <Stage/>
        <Brief/>
        <div class="guides"><Mirror/><FaceMap/></div>
      </div>
      <Unrolled/>
    </main>
  </div>
}
