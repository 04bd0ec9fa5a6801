# The permit is refused, and the registry crashes just after it has released the name.
offices desk registry annex fire permits

step reserve-name by registry or annex undo release-name
step book-inspection by fire undo cancel-inspection
step issue-permit by permits irreversible

submit bakery to desk for issue-permit reserve-name book-inspection

refuse issue-permit
crash registry after offer down 6 from fire
