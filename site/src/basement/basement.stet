import extra/zoomable { Zoomable }
import ../desktop/frame { Frame }
import ./inspector { Inspector }
import ./picture { Picture }

pub view Basement() {
  <Frame title="Basement">
    <div class="viewer">
      <Zoomable label="The basement" most={4.0} fills={true}><Picture/></Zoomable>
    </div>
    <Inspector/>
  </Frame>
}
