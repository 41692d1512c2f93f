// A stretch of time that includes `from`, and stops just before `until`.
pub data Period { from: Moment, until: Moment } where from <= until

pub fn Period.length(self) -> Duration { @until - @from }

pub fn Period.is_empty(self) -> Bool { @from == @until }

pub spec fn Period.has(self, time: Moment) -> Bool { @from <= time < @until }
