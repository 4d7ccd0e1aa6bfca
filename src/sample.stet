// A small catalog of pump-house parts, for trying the app out.
import calls
import server/backend { Staff, Tx }
import ../share/values { NewPart }
import ./changes { keeps_details }
import ./notices
import ./parts
import ./state { Replacement, State, Status }

// Each has a number, a description and a pack size.
const sample_parts: List<(Text, Text, Int)> = [
  ("ADP-12-34", "Thread adapter, 1/2 in to 3/4 in, brass", 5),
  ("BLT-M8-30", "Hex bolt, M8 × 30, cadmium plated", 100),
  ("BLT-M8-30-ZN", "Hex bolt, M8 × 30, zinc flake", 50),
  ("BRG-204", "Ball bearing, 20 × 47 mm, open", 1),
  ("BRG-6204-2RS", "Ball bearing, 20 × 47 mm, rubber sealed", 10),
  ("BRG-6204-Z", "Ball bearing, 20 × 47 mm, metal shield", 10),
  ("FLT-10", "Oil filter element, 25 micron", 6),
  ("GSK-50-ASB", "Flange gasket, DN50, asbestos fiber", 10),
  ("GSK-50-GR", "Flange gasket, DN50, graphite", 12),
  ("KIT-P200", "Overhaul kit for the P200 pump", 1),
  ("ORG-20-FKM", "O-ring, 20 × 2.5 mm, fluorocarbon", 25),
  ("ORG-20-NBR", "O-ring, 20 × 2.5 mm, nitrile", 50),
  ("SEAL-20", "Shaft seal, 20 mm, packed gland", 1),
  ("SEAL-20-M", "Mechanical shaft seal, 20 mm", 2),
  ("SW-HG-3", "Mercury level switch", 1),
  ("VLV-12-G", "Gate valve, 1/2 in, bronze", 1),
  ("VLV-34-B", "Ball valve, 3/4 in, lead-free brass", 4),
  ("WSH-M8", "Flat washer, M8, stainless", 200),
]

// Each has the old part, how many of which parts replace it, and the reason.
const sample_notices: List<(Text, List<(Int, Text)>, Text)> = [
  ("BRG-204", [(1, "BRG-6204-Z")], "Renumbered to the ISO series, and now has a shield."),
  ("GSK-50-ASB", [(1, "GSK-50-GR")], "Asbestos is no longer allowed. The size is the same."),
  ("SW-HG-3", [], "Mercury switches are banned, and no other switch fits this housing."),
  ("BLT-M8-30", [(1, "BLT-M8-30-ZN"), (1, "WSH-M8")], "The new coating needs a washer."),
  ("SEAL-20", [(1, "SEAL-20-M"), (2, "ORG-20-NBR")], "The mechanical seal sits on two O-rings."),
  (
    "KIT-P200",
    [(2, "BRG-204"), (1, "SEAL-20"), (2, "ORG-20-NBR"), (8, "BLT-M8-30")],
    "The kit is no longer packed. Order its contents separately.",
  ),
  ("VLV-12-G", [(1, "VLV-34-B"), (2, "ADP-12-34")], "Fit an adapter at each end of the new valve."),
  ("BRG-6204-Z", [(1, "BRG-6204-2RS")], "The sealed bearing lasts longer in wet service."),
  ("ORG-20-NBR", [(1, "ORG-20-FKM")], "Nitrile swells in synthetic oils."),
]

export mutation load(_: Staff, edit db: State, edit tx: Tx) {
  if db.parts.size() > 0 {
    fail calls.invalid("The sample can only go in an empty catalog.")
  }

  new_parts = sample_parts.map(((number, description, pack_size)) => NewPart {
    number,
    description,
    pack_size,
  })

  _ = parts.add_new(edit db.parts, edit db.changes, tx, new_parts)
  publish_notices(edit db, tx)
}

fn publish_notices(edit db: State, tx: Tx) {
  claim keeps_details(old db, db)

  for (number, by, reason) in sample_notices {
    replacements = by.map(((quantity, new_number)) => Replacement { number: new_number, quantity })
    status: Status = if by.is_empty() { :discontinued } else { :replaced(replacements) }
    _ = notices.record(edit db, tx, number, status, reason)
  }
}
