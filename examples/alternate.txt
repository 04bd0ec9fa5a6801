# The registry refuses, but its refusal is lost. The annex isn't asked until the desk has heard it.
offices desk registry annex fire permits

step reserve-name by registry or annex undo release-name
step book-inspection by fire undo cancel-inspection
step issue-permit by permits irreversible

submit bakery to desk for issue-permit reserve-name book-inspection

refuse reserve-name by registry times 1
lose refusal
