// What this server knows about its copy of one volume.
import server/store
import ./shape { Shape }

pub type Mirror { pub readonly shape: Shape }

pub Mirror is store.Row

pub fn Mirror.new(shape: Shape) -> Mirror { Mirror { shape } }
