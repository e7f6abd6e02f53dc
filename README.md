# X-ray Pulse Counter

A library, called from C, that turns an X-ray detector's raw samples into an energy spectrum.
