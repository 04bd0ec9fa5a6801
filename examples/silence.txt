# The registry reserves the name and is never heard from again. Asking the annex would reserve it twice.
offices desk registry annex fire permits

step reserve-name by registry or annex undo release-name
step book-inspection by fire undo cancel-inspection
step issue-permit by permits irreversible

submit bakery to desk for issue-permit reserve-name book-inspection

crash registry after offer down forever
