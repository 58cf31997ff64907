import extra/zoomable { Zoomable }
import ./inspector { Inspector }
import ./picture { Picture }

pub view Basement() {
  <div class="viewer">
    <Zoomable label="The basement" most={4.0} fills={true}><Picture/></Zoomable>
  </div>
  <Inspector/>
}
