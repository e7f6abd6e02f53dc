# Reviews

## 2027-01-09, at e3b87a0
I called the release build from C. It matched a model written for this review on 100,000 random streams, with random settings, start limits, pushes, drains and ends of stream, down to each reason for rejection. It matched exact fractions on 30,000 random reports and refusals, with counts up to 2^62. Valgrind found nothing in a sample of each, and the largest reports took under a second. I also ran README.md's first example, and about 200 specimens and settings on the simulated detector, looking for absent elements that are found and for rates that are wrong. The start limit showed no fault.

Runs on the simulated detector use hosts/c/detector.c with `detector_settings`, a beam of 1, a leakage of 0.1, seed 0, no start limit and flanks of 8, unless they say otherwise.

### Bugs
**1. Oxygen is found on pure carbon.**
- *Input:* 100,000 X-rays a second at 277 eV, and nothing else, for 10 seconds. Report on 167 to 387 eV and 415 to 635 eV.
- *Right answer:* The second line, oxygen, is doubtful or not found. Its peak is only pairs of carbon X-rays, as its rate goes with the square of the beam. NOTES.md's rule 8 says that such a line is never found, and README.md calls `pairs` a generous allowance. Its warning about the threshold is for lines that you compare, and oxygen is well above that.
- *What it did:* **Found**, at 3,200 ± 21 a second, with a net of 25,471, an error of 170 and pairs of 23,015. Those figures do follow README.md's formulas.
- It's also found in 2 seconds, with a start limit of 26,000, and on silicon carbide (50,000 a second each at 277 and 1,740 eV, with seeds 0 to 2). A weaker beam doesn't settle it: at 20,000 a second for 60 seconds, it's still found. It's doubtful with a `pulse_threshold` of 45, or a leakage of 2.

**2. Rates read up to 22% high when noise sets off pulses.**
- *Input:* 15,000 X-rays a second each at 1,487 and 6,404 eV, for 10 seconds, with a leakage of 4. Report on 150 eV each side of both.
- *Right answer:* What a leakage of 0.1 gives, to about 1%, which is 15,018 ± 40 and 14,655 ± 40 a second. It's the same specimen, so rule 6 applies, and none of its exceptions in NOTES.md does. README.md advises a low threshold, and doesn't say that there's a floor.
- *What it did:* **18,286 ± 81 and 17,530 ± 80.** Seed 1 agrees. Aluminium reads 6% high at a leakage of 3.5, and 1% at 3. At the usual leakage, it reads 2.5% high with a `pulse_threshold` of 25, and 15% with 20.

### For the owner to decide
README.md or NOTES.md names each of these gaps, but the answer comes with no warning.
- **Adding a weak run to a strong one finds elements that aren't there.** Count an aluminium pad (10,000 a second at 525 eV, 80,000 at 1,487 and 500 at 2,622) for 2 seconds, and then at a twentieth of the beam for 10. Silver is doubtful in each drain, and found in their sum. README.md suggests both a weaker beam and a running total, so a user could easily do this.
- **Carbon makes other lines depend on the count rate.** With equal rates at 277 and 1,740 eV, and 110 eV each side of those and 525 listed, silicon's rate is right at 30,000 X-rays a second, 4% low at 300,000 and 11% low at a million. With oxygen in place of carbon, it's 1% low at a million. NOTES.md excepts pairs from rule 6, but its "about 1%" doesn't suggest this much.
- **An unlisted neighbor hides a real contaminant.** With 80,000 a second at 1,740 eV and 300 at 2,013, for 2 seconds, the line 1,863 to 2,163 is not found, and its net is 76 errors below zero. It's found once 1,590 to 1,863 is listed too.
- **Pulses are binned at the wrong energy while the baseline is off.** With no noise, a step of 1,505 eV enters the bin for 1,950 if it comes 200 samples after the voltage has fallen by 24 counts a sample for 1,000 samples. It enters the bin for 1,750 if it comes 200 samples after a flat voltage begins to rise by 1 count a sample.

## 2027-01-09, at 84fc462
This looked where the review above didn't. Its two bugs are still open, and its defaults for the simulated detector apply here too.

I searched about 30 specimens for absent elements, with bins of 10 to 100 eV, and tried X-rays under the threshold, which gave the two bugs below. These showed no fault:
- Rates and energies with 15 other choices of filter, threshold, baseline and recovery, at up to a million X-rays a second, and with a continuum under the lines.
- Start limits down to -29,900.
- Calls from C, with and without Valgrind: eight threads with their own counters and one shared drain, a counter that's moved, 20,000 additions to a running total, empty lists, a NaN sample rate, and the largest energies. So did a bad polarity, each bad count and a lack of memory, inside `xray_TRY`.
- Speed with no limit, which is within 3% of what it was before the ticket.

### Bugs
In both, the net and the pairs match README.md's formulas, which I worked out separately. So the cures may need the owner's say.

**1. An element whose X-rays are under the threshold makes an absent one found.**
- *Input:* Aluminium with carbon on it, which is 50,000 X-rays a second at 1,487 eV and 5,000 at 277, for 10 seconds. Set `pulse_threshold` to 100, which is 500 eV. Report on 1,377 to 1,597 eV and 1,630 to 1,850.
- *Right answer:* The second line, silicon, is doubtful or not found. The specimen has none, and it's not found without the carbon. Its peak is only pairs, as its rate goes with the square of the beam, so NOTES.md's rule 8 applies. The threshold is well below both lines, as README.md advises, and README.md says that an X-ray under it just counts as part of the ramp.
- *What it did:* **Found**, at 258 ± 6 a second, with a net of 2,270, an error of 57 and **pairs of 0**. Seeds 1 and 2 agree. A weaker beam doesn't settle it: at a fifth of the beam for 50 seconds, it's still found.
- It's also found with a threshold of 60 or 70, and doubtful with 50. With the demo's settings unchanged, 20,000 a second of boron (183 eV) in place of the carbon makes it found, at 327 ± 10.
- Unlike bug 1 above, the X-rays that do the harm needn't be in the histogram at all.

**2. With wider bins, a peak of pairs is found as an element, even far above the threshold.**
- *Input:* README.md's aluminium pad (10,000 a second at 525 eV, 80,000 at 1,487 and 500 at 2,622), for 2 seconds, with 204 bins of 100 eV. Report on README.md's three lines, with flanks of 1.
- *Right answer:* Silver is doubtful, by rule 8. README.md says that this very peak is only pairs. The same samples in bins of 10 eV give a net of 992 and pairs of 3,431.
- *What it did:* **Found**, at 609 ± 20 a second, with a net of 968, an error of 32 and **pairs of 349**. Seeds 1 and 2 agree.
- It also happens with narrower bins and flanks of 8, where the peak is partly in a flank. Each of these is one line at 100,000 a second for 10 seconds, with 180 eV each side of that line listed too:

| Specimen | Bins | Absent line | Net | Error | Pairs | Verdict |
|-|-|-|-|-|-|-|
| Aluminium, 1,487 eV | 20 eV | Cadmium, 2,954 to 3,314 | 1,006 | 94 | 585 | Found |
| Magnesium, 1,254 eV | 40 eV | Chlorine, 2,512 to 2,732 | 614 | 61 | 0 | Found |
| Magnesium, 1,254 eV | 100 eV | Chlorine, 2,442 to 2,802 | 3,679 | 70 | 0 | Found |

- The first row's samples, in bins of 10 eV with a window and flanks that cover the same energies, give the same net, but pairs of 3,566, and are doubtful. The other two rows are still found at a fifth of the beam for 60 seconds.

### For the owner to decide
- **The advice on choosing a start limit can leave molybdenum low.** README.md gives the ticket's rule, by which 26,000 will do. Count 10,000 X-rays a second each at 1,487 and 17,480 eV for 30 seconds with that limit, and add up the bins within 400 eV of each.
  - With a `clip_high` of 27,000, as for a digitizer that clips before the reset, molybdenum is 4% low against aluminium. It's level with a limit of 23,000.
  - With a `slow_length` of 1,000 and a leakage of 2, it's 3% low, and level with a limit of 22,000. The ramp climbs 2,000 counts while a pulse waits to be measured, and the advice allows nothing for that.
