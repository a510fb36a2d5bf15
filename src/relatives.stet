// Keeps track of the surnames that a relative may share.
