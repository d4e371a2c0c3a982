# quantizer
Snaps streams of pitch voltages to any musical scale, and corrects them for each output's measured errors.
