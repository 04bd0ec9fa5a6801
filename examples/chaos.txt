# Three applications on a bad day. Try it with different seeds.
offices desk registry annex fire permits

step reserve-name by registry or annex undo release-name
step book-inspection by fire undo cancel-inspection
step issue-permit by permits irreversible

submit bakery to desk for issue-permit reserve-name book-inspection
submit cafe to annex at 2 for reserve-name book-inspection issue-permit
submit kiosk to permits at 3 for issue-permit reserve-name

chaos 15 percent until 200
