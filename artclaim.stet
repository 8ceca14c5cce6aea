// Settles an art insurance claim for one event.
