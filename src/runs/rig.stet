// The rig has only test code, in rig.fakes, but that has to stand beside a module.
