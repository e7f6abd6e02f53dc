# Reviews

## 2027-01-09, at e3b87a0
I called the release build from C. It matched a model written for this review on 100,000 random streams, with random settings, start limits, pushes, drains and ends of stream, down to each reason for rejection. It matched exact fractions on 30,000 random reports and refusals, with counts up to 2^62. Valgrind found nothing in a sample of each, and the largest reports took under a second. I also ran README.md's first example, and about 200 specimens and settings on the simulated detector, looking for absent elements that are found and for rates that are wrong. The start limit showed no fault.

Runs on the simulated detector use hosts/c/detector.c with `detector_settings`, a beam of 1, a leakage of 0.1, seed 0, no start limit and flanks of 8, unless they say otherwise.

### Bugs
**1. Oxygen is found on pure carbon.**
- *Input:* 100,000 X-rays a second at 277 eV, and nothing else, for 10 seconds. Report on 167 to 387 eV and 415 to 635 eV.
- *Right answer:* The second line, oxygen, is doubtful or not found. Its peak is only pairs of carbon X-rays, as its rate goes with the square of the beam. NOTES.md's rule 8 says that such a line is never found, and README.md calls `pairs` a generous allowance. Its warning about the threshold is for lines that you compare, and oxygen is well above that.
- *What it did:* **Found**, at 3,200 ± 21 a second, with a net of 25,471, an error of 170 and pairs of 23,015. Those figures do follow README.md's formulas.
- It's also found in 2 seconds, with a start limit of 26,000, and on silicon carbide (50,000 a second each at 277 and 1,740 eV, with seeds 0 to 2). A weaker beam doesn't settle it: at 20,000 a second for 60 seconds, it's still found. It's doubtful with a `pulse_threshold` of 45, or a leakage of 2.

**2. Rates read up to 22% high when noise sets off pulses.**
- *Input:* 15,000 X-rays a second each at 1,487 and 6,404 eV, for 10 seconds, with a leakage of 4. Report on 150 eV each side of both.
- *Right answer:* What a leakage of 0.1 gives, to about 1%, which is 15,018 ± 40 and 14,655 ± 40 a second. It's the same specimen, so rule 6 applies, and none of its exceptions in NOTES.md does. README.md advises a low threshold, and doesn't say that there's a floor.
- *What it did:* **18,286 ± 81 and 17,530 ± 80.** Seed 1 agrees. Aluminium reads 6% high at a leakage of 3.5, and 1% at 3. At the usual leakage, it reads 2.5% high with a `pulse_threshold` of 25, and 15% with 20.

### For the owner to decide
README.md or NOTES.md names each of these gaps, but the answer comes with no warning.
- **Adding a weak run to a strong one finds elements that aren't there.** Count an aluminium pad (10,000 a second at 525 eV, 80,000 at 1,487 and 500 at 2,622) for 2 seconds, and then at a twentieth of the beam for 10. Silver is doubtful in each drain, and found in their sum. README.md suggests both a weaker beam and a running total, so a user could easily do this.
- **Carbon makes other lines depend on the count rate.** With equal rates at 277 and 1,740 eV, and 110 eV each side of those and 525 listed, silicon's rate is right at 30,000 X-rays a second, 4% low at 300,000 and 11% low at a million. With oxygen in place of carbon, it's 1% low at a million. NOTES.md excepts pairs from rule 6, but its "about 1%" doesn't suggest this much.
- **An unlisted neighbor hides a real contaminant.** With 80,000 a second at 1,740 eV and 300 at 2,013, for 2 seconds, the line 1,863 to 2,163 is not found, and its net is 76 errors below zero. It's found once 1,590 to 1,863 is listed too.
- **Pulses are binned at the wrong energy while the baseline is off.** With no noise, a step of 1,505 eV enters the bin for 1,950 if it comes 200 samples after the voltage has fallen by 24 counts a sample for 1,000 samples. It enters the bin for 1,750 if it comes 200 samples after a flat voltage begins to rise by 1 count a sample.
