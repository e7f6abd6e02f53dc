// Turns an X-ray detector's raw samples into an energy spectrum.
