# The notice is refused after the permit has been issued, so the slip waits for a person.
offices desk registry annex fire permits

step reserve-name by registry or annex undo release-name
step book-inspection by fire undo cancel-inspection
step issue-permit by permits irreversible
step publish-notice by registry irreversible

submit bakery to desk for issue-permit reserve-name book-inspection publish-notice

refuse publish-notice until 30
resume bakery at 40
