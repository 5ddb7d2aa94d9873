// A proposed family tree, as an outline of species inside groups. It knows nothing of ages.
import json { Json }
import ./finds { Taxon }

pub data Branch { taxon: Taxon, members: List<Branch> = [] }
  where taxon.rank == :group or members.is_empty()

pub Branch is Json
