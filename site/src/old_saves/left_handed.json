{"step":{"teaching":{"wrong_way":{"axis":"x","turn":"plus"}}},"answers":[{"start":"plus_z","pulses":[{"axis":"x","turn":"plus"}],"end":"plus_y"},{"start":"plus_y","pulses":[{"axis":"x","turn":"plus"},{"axis":"y","turn":"plus"}],"end":"plus_x"},{"start":"plus_x","pulses":[{"axis":"y","turn":"plus"}],"end":"plus_z"},{"start":"plus_y","pulses":[{"axis":"x","turn":"plus"},{"axis":"y","turn":"minus"}],"end":"minus_x"},{"start":"plus_z","pulses":[{"axis":"y","turn":"half"},{"axis":"x","turn":"plus"}],"end":"minus_y"},{"start":"minus_y","pulses":[{"axis":"x","turn":"plus"},{"axis":"y","turn":"half"}],"end":"minus_z"}],"practice":{"habit":{"wrong_way":{"axis":"x","turn":"plus"}},"rung":0,"misses":0},"log":[{"question":{"predict":{"aim":{"wrong_way":{"axis":"x","turn":"plus"}},"start":"plus_z","pulses":[{"axis":"x","turn":"plus"}]}},"answer":{"start":"plus_z","pulses":[{"axis":"x","turn":"plus"}],"end":"plus_y"},"cause":{"wrong_way":{"axis":"x","turn":"plus"}}},{"question":{"predict":{"aim":{"wrong_way":{"axis":"x","turn":"plus"}},"start":"plus_y","pulses":[{"axis":"x","turn":"plus"},{"axis":"y","turn":"plus"}]}},"answer":{"start":"plus_y","pulses":[{"axis":"x","turn":"plus"},{"axis":"y","turn":"plus"}],"end":"plus_x"}},{"question":{"steer":{"start":"plus_x","goal":"plus_z"}},"answer":{"start":"plus_x","pulses":[{"axis":"y","turn":"plus"}],"end":"plus_z"},"cause":{"wrong_way":{"axis":"y","turn":"plus"}}},{"question":{"predict":{"aim":{"wrong_way":{"axis":"x","turn":"plus"}},"start":"plus_y","pulses":[{"axis":"x","turn":"plus"},{"axis":"y","turn":"minus"}]}},"answer":{"start":"plus_y","pulses":[{"axis":"x","turn":"plus"},{"axis":"y","turn":"minus"}],"end":"minus_x"}},{"question":{"predict":{"aim":{"wrong_way":{"axis":"x","turn":"plus"}},"start":"plus_z","pulses":[{"axis":"y","turn":"half"},{"axis":"x","turn":"plus"}]}},"answer":{"start":"plus_z","pulses":[{"axis":"y","turn":"half"},{"axis":"x","turn":"plus"}],"end":"minus_y"},"cause":{"wrong_way":{"axis":"x","turn":"plus"}}},{"question":{"predict":{"aim":{"wrong_way":{"axis":"x","turn":"plus"}},"start":"minus_y","pulses":[{"axis":"x","turn":"plus"},{"axis":"y","turn":"half"}]}},"answer":{"start":"minus_y","pulses":[{"axis":"x","turn":"plus"},{"axis":"y","turn":"half"}],"end":"minus_z"},"cause":{"wrong_way":{"axis":"x","turn":"plus"}}}],"outcomes":[]}
