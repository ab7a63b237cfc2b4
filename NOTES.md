# Notes

## Open questions
- **What is the device's format?** SPEC.md doesn't give one, so this project defines its own.
- **How does the device record a wrap?** A 16-bit counter alone can't tell 5 writes from 65,541, so
  no viewer could be exact. We assume that each counter carries into a 32-bit count of its wraps.
- **Is the entry being written "present" when the ring must drop one?** We say yes: a debug entry
  that meets a ring full of faults is itself lost. Otherwise chatter would overwrite a fault.

## Rules that must always hold
1. When the ring must drop an entry, it drops the oldest entry of the lowest severity present. So
   nothing is lost while there's room, and nothing is lost to make room for something less severe.
2. For every event type, lost plus retained equals written, even after its 16-bit counter wraps.
3. The retained entries stay in write order.
4. Replaying a batch of writes at once leaves the same ring as writing them one at a time.
5. A replay shows what a smaller ring would really have kept of all the device's writes.
6. A filter shows every entry whose name matches and no other, and changes no event's counts.
7. A damaged dump is refused with a reason, and the viewer never changes a dump.
